// A field for a limit, a width or an area. It takes text, since one that takes a number can't say
// what's allowed.
import widgets/toasts

pub view NumberField<T: Copy + Owned + Equal>(
  label: Str,
  shown: Str,
  read: fn(Str) -> T?,
  allowed: Str,
  on.enter: T,
  ...input,
) {
  // An entry stays as it was spelled, for as long as it's the value.
  var accepted: Text? = none

  fn enter(typed: Str) {
    entry = read(typed) else return refuse(label, allowed)
    @accepted = Text(typed)
    on.enter(entry)
  }

  <input
    aria-label={label}
    value={if @accepted is some(typed) and read(typed) == read(shown) { typed } else { shown }}
    on.change={enter(value)}
    ...
  />
}

pub fn refuse(label: Str, allowed: Str) { toasts.show("{label}: {allowed}", kind: :error) }
