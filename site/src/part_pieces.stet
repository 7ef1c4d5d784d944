// The small views of a part, and of the catalog, that several screens draw.
import icons { Icon }
import ../../share/labels { Kind }
import ../../src/catalog { Listing }
import ../../src/stock

pub view PartLink(tag: Str) { <a href="/parts/{tag}"><span class="code">{tag}</span></a> }

pub view PartLinks(tags: List<Text>) {
  for index, tag in tags key tag {
    if index > 0 { ", " }
    <PartLink tag={tag}/>
  }
}

pub view KindLabel(part: Listing) {
  <span class="kind">
    match part.kind {
      :charger => <Icon name={icons.plug}/>
      :battery => <Icon name={icons.battery_full}/>
      :remote => <Icon name={icons.radio_receiver}/>
      :cable => <Icon name={icons.cable}/>
      :accessory => <Icon name={icons.puzzle}/>
    }
    <span>
      {part.kind.label}
      if part.use is some(use) { " " <small>{use}</small> }
    </span>
  </span>
}

// The same, for the middle of a line.
pub fn kind_words(kind: Kind, use: Text?) -> Text {
  if use is some(named) { "{kind.name} ({named})" } else { kind.name }
}

pub view Whereabouts(part: Listing) {
  <div class="where">
    if part.loan is some(loan) {
      <span class="status primary">"Bench {loan.bench}"</span>
      <small>"{loan.grader} · {loan.return_number}"</small>
    } else if part.standing.condition is not :good {
      <span class="muted">"Out of use"</span>
    } else if part.queue.first() is some(next) {
      <span class="status warning">"Shelf {part.details.shelf}"</span>
      <small>"Held for {next.grader}"</small>
    } else {
      <span class="status success">"Shelf {part.details.shelf}"</span>
    }
  </div>
}

pub view EmptyCatalog(is_lead: Bool) {
  <div class="empty">
    <Icon name={icons.package_open}/>
    <p>"There are no parts yet."</p>
    if is_lead {
      <p>"Add your own under Parts. Samples are for a trial, as a part can't be deleted."</p>
      <button on.click={await Server.stock.load_samples()}>"Load sample stock"</button>
    } else {
      <p>"Ask a lead to add them."</p>
    }
  </div>
}
