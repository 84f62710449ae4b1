// What the dialogs have in common.
import icons { Icon }
import widgets/dialog

pub view TitledDialog(title: Str, subtitle: Str, on.close, children: view()) {
  <dialog.Dialog aria-label={title} class="titled" on.close={on.close()}>
    <div class="stack">
      <hgroup><h2>{title}</h2><p>{subtitle}</p></hgroup>
      children()
    </div>
    // This comes last, so that the dialog's first field gets the focus.
    <button class="ghost icon dismiss" aria-label="Close" on.click={on.close()}>
      <Icon name={icons.x}/>
    </button>
  </dialog.Dialog>
}

// A dialog about something that other people may change or cancel. The screen behind it may move on
// to another week or room, so only the server can say that the subject has gone.
//
// `answer` is what the server has said of it, where `some(none)` means that it has gone. Until that
// comes, the dialog shows `on_screen`. Once it has gone, the title is `noun` and the text is
// `gone`.
pub view SubjectDialog<T: Copy + Owned>(
  answer: T??,
  on_screen: T?,
  title: fn(T) -> Text,
  subtitle: Str,
  noun: Str,
  gone: Str,
  on.close,
  details: view(T),
) {
  live found = answer else on_screen

  <TitledDialog
    title={@found.map(subject => title(subject)) else noun}
    subtitle={subtitle}
    on.close={on.close()}
  >
    if @found is some(subject) { details(subject) } else { <p>{gone}</p> }
  </TitledDialog>
}

pub fn confirm_cancel(title: Str, detail: Str) -> Bool {
  await dialog.confirm(
    "Cancel {title}?",
    detail,
    accept: "Yes, cancel it",
    decline: "Keep it",
    is_destructive: true,
  )
}
