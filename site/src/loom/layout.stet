// The parts of the page's layout that can move the frame. A drag keeps them as they were when it
// began. They're measured, since the frame may be partway through a slide.
import page

// Both are in pixels. `slide` is negative once a phone has slid the frame toward its right side.
pub data Layout { slide: F64, caption_height: F64 }

pub fn Layout.measure() -> Layout {
  // A frame that fits is centered, and hasn't slid.
  slide = min(0.0, box_of("#frame").x - box_of(".loom").x)
  Layout { slide, caption_height: box_of(".caption").height }
}

fn box_of(selector: Str) -> page.Rect { page.rect(selector) else panic("{selector} isn't drawn") }
