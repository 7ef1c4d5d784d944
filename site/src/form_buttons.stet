// A dialog's buttons. They go inside its form. `scans.FinalForm` needs the tabindex, to move the
// focus off them and onto the footer.
pub view FormButtons(action_label: Str, is_destructive: Bool = false, on.cancel, ...footer) {
  <footer tabindex="-1" ...>
    <button class={if is_destructive { "danger" } else { "primary" }}>
      {action_label}
    </button>
    <button type="button" on.click={on.cancel()}>"Cancel"</button>
  </footer>
}
