// Reads the outline and its holes from an SVG drawing.
import ./drawing
import ./geometry { Length }
import ./picture
import ./silhouette { Silhouette }

// Scales the drawing's picture so that it's `width` wide, with the top left at 0, 0. It fails with
// a `BadOutline` if the drawing is refused.
pub fn parse(svg: Str, width: Length) -> Silhouette {
  picture.choose(drawing.read(svg), width).silhouette()
}
