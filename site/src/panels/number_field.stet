// The field for every number that's typed. It takes text, since one that takes a number can't say
// what's allowed.
import widgets/toasts

// An entry that `read` makes nothing of is refused, with a notice of what's `allowed`. Without
// `keeps_spelling`, the field always goes back to `shown`, and typing just that enters nothing.
pub view NumberField<T: Copy + Owned + Equal>(
  label: Str,
  shown: Str,
  keeps_spelling: Bool = true,
  read: fn(Str) -> T?,
  allowed: Str,
  on.enter: T,
  on.refuse,
  ...input,
) {
  var draft: Text? = none

  // An entry stays as it was spelled, for as long as it's the value.
  var accepted: Text? = none
  live settled = if @accepted is some(typed) and read(typed) == read(shown) {
    Text(typed)
  } else {
    Text(shown)
  }

  fn finish() {
    typed = @draft.take() else return
    entry = read(typed) else return refuse()
    if keeps_spelling { @accepted = typed }
    if keeps_spelling or typed != shown { on.enter(entry) }
  }

  fn refuse() {
    toasts.show("{label}: {allowed}", kind: :error)
    on.refuse()
  }

  // The browser tells of no change if what's typed is what was shown. But that may have been
  // rounded from another unit, and then typing it does change the value.
  <input
    aria-label={label}
    value={@draft else @settled}
    on.input={@draft = value}
    on.change={finish()}
    on.keydown.enter={finish()}
    on.blur={finish()}
    ...
  />
}
