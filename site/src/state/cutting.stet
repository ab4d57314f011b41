// The stencil's settings. The browser keeps them apart from the design, so links and Undo leave
// them alone. Each is saved by itself, so that a tab never puts back old values of the other two.
import storage
import ../rules/stencil { Options, Style, Width }

live saved = storage.slot("stencil", Options {})
pub live options = @saved.value

pub fn set_width(width: Width) { @saved.change(it => it.width = width) }
pub fn set_style(style: Style) { @saved.change(it => it.style = style) }
pub fn set_mirrored(is_mirrored: Bool) { @saved.change(it => it.is_mirrored = is_mirrored) }
