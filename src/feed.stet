// Gives a search the stored points that it asks for, a block at a time, until a step's length is
// used up. Searching and ranking both work this way.
import io
import ./geometry { Point, Segment }
import ./pace { StepPoints, block_points }
import ./points { PointFile }
import ./search { Search }

pub type Feed { pub readonly stored: PointFile, pub readonly points_left: Int }

pub fn Feed.new(folder: io.Folder, length: StepPoints) -> Feed {
  Feed { stored: points.open(folder, create: false), points_left: length }
}

// Returns the chord of the span that's being scanned, and its next points. It's none once the
// search or the step is over.
pub inline fn Feed.next_block(edit self, search: Search) -> (Segment, List<Point>)? {
  if @points_left <= 0 { return none }
  scan = try search.scan
  chord = Segment { start: @stored.point(scan.span.first), end: @stored.point(scan.span.last) }
  block = @stored.read(scan.next, min(min(@points_left, block_points), scan.remaining()))
  @points_left -= block.size
  (chord, block)
}
