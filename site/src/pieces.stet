// Small views that several screens draw.
import icons { Icon }
import ../../share/labels { Kind }

pub view KindLabel(kind: Kind) {
  <span class="kind">
    match kind {
      :charger => <Icon name={icons.plug}/>
      :battery => <Icon name={icons.battery_full}/>
      :remote => <Icon name={icons.radio_receiver}/>
      :cable => <Icon name={icons.cable}/>
      :accessory => <Icon name={icons.puzzle}/>
    }
    {kind.label}
  </span>
}

// A dialog's buttons. They go inside its form.
pub view FormButtons(action_label: Str, is_destructive: Bool = false, on.cancel) {
  <footer>
    <button class={if is_destructive { "danger" } else { "primary" }}>
      {action_label}
    </button>
    <button type="button" on.click={on.cancel()}>"Cancel"</button>
  </footer>
}
