// A dialog that has its title and a Close button along the top.
import widgets/dialog { Dialog }

pub view TitledDialog(heading: Str, on.close, children: view(), ...Dialog) {
  <Dialog aria-label={heading} on.close={on.close()} ...>
    <div class="row">
      <h2>{heading}</h2>
      <button class="end" on.click={on.close()}>"Close"</button>
    </div>
    children()
  </Dialog>
}
