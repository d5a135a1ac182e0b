// Asking before something that can't be undone.
import widgets/dialog { AlertDialog }

// Unlike `dialog.confirm`, this stays if someone else's change takes away the row or the button
// that asked, and it shows why an answer was refused. So draw it from a var that outlasts those.
// `children` is its heading and its warning. Cancel has the focus, so a stray Enter does no harm.
pub view AskFirst(
  label: Str,
  accept: Str,
  tone: Literal = "danger",
  children: view(),
  on.accept,
  on.close,
) {
  <AlertDialog aria-label={label} on.close={on.close()}>
    <form
      on.submit={
        await on.accept()
        on.close()
      }
    >
      children()
      <footer>
        <button class={tone}>{accept}</button>
        <button type="button" autofocus on.click={on.close()}>"Cancel"</button>
      </footer>
    </form>
  </AlertDialog>
}
