// A picture of the architect's drawing, laid over the paper to trace. It isn't saved or printed.
import icons { Icon }
import uploads
import widgets/menus
import widgets/toasts
import ../rules/grid
import ../rules/numbers
import ../rules/walks { Meters }
import ../state/document
import ./number_field { NumberField }

type PictureWidth = Meters where 1 <= it <= 500

const width_label = "Width that it spans, in meters"
const allowed_widths = "Enter a width from 1 to 500 m, with at most one decimal, or leave it blank."

var picture: File? = none

// How much of the real floor the picture spans. Until that's entered, it spans the paper.
var typed_width = ""
live width = read_width(@typed_width) else none

live paper_millimeters = grid.columns * document.current.scale.millimeters

live percent_of_paper =
  @width.map(meters => F64(meters.units * 100 * 100) / F64(@paper_millimeters)) else 100.0

fn show(file: File?) { (@picture, @typed_width) = (file, "") }

// A blank is allowed, and means that no width was entered.
fn read_width(typed: Str) -> PictureWidth?? {
  if typed.is_blank() { return some(none) }
  some(some(try PictureWidth.of(Meters.units(try numbers.read(typed, places: 1)))))
}

fn refuse_picture() {
  show(none)
  toasts.show("That couldn't be shown as a picture. Try a PNG or a JPEG.", kind: :error)
}

pub view Controls() {
  <menus.Popover class="ghost" popup_label="Trace a picture" popup_class="tracing-controls">
    view label() { <Icon name={icons.image}/> "Trace" }
    <p>"Lay a photo or a scan of the floor plan over the paper. It isn't saved or printed."</p>
    <uploads.FileButton accept="image/*" multiple={false} on.files={show(value.first())}>
      "Choose a picture"
    </uploads.FileButton>
    if @picture is not none {
      <label>
        {width_label}
        // The picture follows each key, so it doesn't wait for the entry to be finished.
        <NumberField
          label={width_label}
          inputmode="decimal"
          placeholder="{@paper_millimeters / 1000}"
          shown={@typed_width}
          keeps_spelling={false}
          read={read_width}
          allowed={allowed_widths}
          on.input={@typed_width = value}
          on.refuse={@typed_width = ""}
        />
      </label>
      <button on.click={show(none)}>"Remove the picture"</button>
    }
  </menus.Popover>
}

pub view Overlay() {
  if @picture is some(file) {
    <img
      class="tracing"
      alt=""
      file={file}
      style.width="{@percent_of_paper}%"
      on.error={refuse_picture()}
    />
  }
}
