// Breaks text into lines, keeping what belongs together on one line where it fits.

// `width` is the width if it's all put on one line.
pub type Layout { width: Int, piece: Piece }

type Piece =
  | text(Text)
  | line
  | sequence(List<Layout>)
  | group(Frozen<Layout>)
  | indented(Frozen<Layout>)
  | wrapped(Frozen<Layout>)

// A line may run a little past this, since closing marks aren't counted.
const page_width = 80

pub fn text(contents: Str) -> Layout { Layout { width: contents.size, piece: :text(contents) } }

// A space if the nearest group around it fits on one line, or else a line break.
pub fn line() -> Layout { Layout { width: 1, piece: :line } }

pub fn sequence(take parts: List<Layout>) -> Layout {
  Layout { width: parts.sum(part => part.width), piece: :sequence(parts) }
}

pub fn group(take inner: Layout) -> Layout {
  Layout { width: inner.width, piece: :group(Frozen.of(inner)) }
}

pub fn indented(take inner: Layout) -> Layout {
  Layout { width: inner.width, piece: :indented(Frozen.of(inner)) }
}

// Follows a space, or starts a continuation line if that suits it better.
pub fn wrapped(take inner: Layout) -> Layout {
  Layout { width: inner.width + 1, piece: :wrapped(Frozen.of(inner)) }
}

pub fn Layout.render(self) -> Text {
  var page = Page {}
  page.write(self, 0, is_flat: false)
  page.text
}

type Page { text: Text = "", line_start: Size = 0 }

fn Page.room(self) -> Int { page_width - (@text.size - @line_start) }

fn Page.start_line(edit self, margin: Size) {
  @text.add("\n")
  @line_start = @text.size
  @text.add(" ".repeat(margin))
}

fn Page.write(edit self, layout: Layout, margin: Size, is_flat: Bool) {
  match layout.piece {
    :text(contents) => @text.add(contents)
    :line => if is_flat { @text.add(" ") } else { @start_line(margin) }
    :sequence(parts) => for part in parts { @write(part, margin, is_flat) }
    :group(inner) => @write(inner.value, margin, is_flat or layout.width <= @room())
    // Past half the page, indenting further would leave no room for the code.
    :indented(inner) => @write(inner.value, min(margin + 2, page_width / 2), is_flat)
    :wrapped(inner) => {
      fits_here = is_flat or layout.width <= @room()
      fits_below = inner.width <= page_width - margin - 4
      if not fits_here and (fits_below or @room() < 10) {
        @start_line(margin + 4)
      } else {
        @text.add(" ")
      }

      @write(inner.value, margin, is_flat)
    }
  }
}
