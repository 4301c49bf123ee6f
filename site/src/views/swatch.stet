import ../rules/color { Color }

pub view Swatch(color: Color) {
  <span class="swatch" style.background-color={color.css} aria-hidden="true"></span>
}
