@import "stet/look";
@import "./styles/drawing.css";
@import "./styles/workbench.css";
@import "./styles/panels.css";
@import "./styles/sheet.css";

@palette { color: #0b6e4f; gray: neutral }

:root {
  --radius: 8px;
  --font-size: 14px;
}
