// Text reaches the canvas through this port, so that a test can read it.
import browser
import ./pen { Pen }

pub port Lettering {
  // The text is centered on the point.
  write(pen: Pen, text: Str, x: F64, y: F64, size: F64, color: Str)
}

pub data CanvasLettering {}

pub CanvasLettering is Lettering {
  // Browsers set tiny fonts badly, so this scales down a large one.
  fn write(self, pen: Pen, text: Str, x: F64, y: F64, size: F64, color: Str) {
    pen.save()
    pen.translate(x, y)
    pen.scale(size / 20.0, size / 20.0)
    pen.font = "700 20px system-ui, sans-serif"
    pen.text_align = :center
    pen.fill_style = color
    pen.fill_text(text, 0, 7)
    pen.restore()
  }
}
