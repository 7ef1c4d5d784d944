// The words and numbers that people type, and what each may be. A form shows the message that
// follows each `where`.

// A dock and a controller are both accessories, so a part of such a kind also names its use.
pub table Kind | label: Str  | has_uses: Bool {
  charger      | "Charger"   | false
  battery      | "Battery"   | false
  remote       | "Remote"    | false
  cable        | "Cable"     | true
  accessory    | "Accessory" | true
}

// What a part was last found to be. Only a good one is lent.
pub type Condition = good | faulty | retired

pub type Grade = passed | failed

// Why a fail was sent back: its part was condemned, or turned out not to fit the model.
pub type Cause = faulty | misfit

// What a return's verdicts add up to.
pub type Outcome = untested | passed | failed

// What's on a part's sticker or a return's label. It's saved as `tidy_code` gives it.
pub type Code = Text where is_code(it.trim()), "Use up to 32 letters, digits and dashes."

pub type PartName = Text
  where not it.is_blank() and it.char_count() <= 80, "Describe the part in up to 80 characters."

pub type Use = Text
  where not it.is_blank() and it.char_count() <= 80, "Name its use in up to 80 characters."

pub type Model = Text
  where not it.is_blank() and it.char_count() <= 60, "Name a model in up to 60 characters."

pub type Shelf = Text
  where not it.is_blank() and it.char_count() <= 12, "Name a shelf in up to 12 characters."

pub type Note = Text where it.char_count() <= 300, "Keep the note to 300 characters."

pub type Reason = Text
  where not it.is_blank() and it.char_count() <= 300, "Give a reason, in up to 300 characters."

pub type Days = Int where 1 <= it <= 365, "Enter a number of days from 1 to 365."
pub type Bench = Int where 1 <= it <= 999, "Enter your bench's number, from 1 to 999."

fn is_code(text: Str) -> Bool {
  1 <= text.size <= 32 and text.bytes.all(c => c is 'a'..='z' | 'A'..='Z' | '0'..='9' | '-')
}

// A scanner and a typist have to arrive at the same part or return.
pub fn tidy_code(typed: Str) -> Text { typed.trim().upper_ascii() }

expect tidy_code(" ch-01 ") == "CH-01"
expect Code.of(each("", " ", "R 1", "R/1", "é", "9".repeat(33))) is none
