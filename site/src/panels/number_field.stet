// A field for a limit, a width or an area. It takes text, since one that takes a number can't say
// what's allowed.
import widgets/toasts

pub view NumberField<T: Copy + Owned + Equal>(
  label: Str,
  shown: Str,
  read: fn(Str) -> T?,
  allowed: Str,
  on.enter: T,
  ...input,
) {
  var draft: Text? = none

  // An entry stays as it was spelled, for as long as it's the value.
  var accepted: Text? = none
  live settled = if @accepted is some(typed) and read(typed) == read(shown) {
    Text(typed)
  } else {
    Text(shown)
  }

  fn finish() {
    typed = @draft.take() else return
    entry = read(typed) else return refuse(label, allowed)
    @accepted = typed
    on.enter(entry)
  }

  // The browser tells of no change if what's typed is what was shown. But that may have been
  // rounded from another unit, and then typing it does change the value.
  <input
    aria-label={label}
    value={@draft else @settled}
    on.input={@draft = value}
    on.change={finish()}
    on.keydown.enter={finish()}
    on.blur={finish()}
    ...
  />
}

pub fn refuse(label: Str, allowed: Str) { toasts.show("{label}: {allowed}", kind: :error) }
