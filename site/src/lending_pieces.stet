// What the screens say of a request for a part, before it's made and afterward.
import widgets/toasts
import ../../src/catalog { Listing }
import ../../src/lending { Placing }

// What asking for a part would come to, as far as this screen knows.
pub table Offer | verb: Str | action_label: Str {
  free          | "Borrow"  | "Borrow"
  held          | "Pick up" | "Borrow"
  taken         | "Queue"   | "Join the queue"
}

pub fn offer(part: Listing) -> Offer {
  if part.loan is not none { return :taken }
  next = part.queue.first() else return :free
  if next.is_mine { :held } else { :taken }
}

// Someone else may have asked a moment earlier, so this goes by the server's answer.
pub fn announce(placing: Placing, tag: Str, number: Str) {
  match placing {
    :lent => toasts.show("{tag} is yours for {number}.", kind: :success)
    :queued(place) => toasts.show("{tag} is taken. {number} is {ordinal(place)} in line for it.")
  }
}

pub fn ordinal(n: Int) -> Text {
  if n % 100 is 11..=13 { return "{n}th" }
  match n % 10 {
    1 => "{n}st"
    2 => "{n}nd"
    3 => "{n}rd"
    else => "{n}th"
  }
}

expect [1, 2, 3, 4, 11, 21, 112].map(n => ordinal(n)).join(" ") == "1st 2nd 3rd 4th 11th 21st 112th"
