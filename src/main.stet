// dot-to-dot DRAWING FOLDER
//
// Reads a line drawing, and saves a puzzle and its key. Only this module uses files.
import cli
import io
import system
import ./art/artwork { Artwork }
import ./art/omission
import ./drawing
import ./geometry { mm }
import ./grade
import ./maker { NoRoom, Warning }
import ./page
import ./puzzle { DotCount, Puzzle }
import ./sequence { Sequence, Start }
import ./sharing
import ./svg

// Makes a dot-to-dot puzzle from a line drawing, and saves it as FOLDER/puzzle.svg and
// FOLDER/key.svg. DRAWING is an SVG file, or has a list of points on each line, such as:
// 0,0 4,0 2,3 0,0
data Options {
  drawing: cli.File,
  folder: cli.File,
  dots: DotCount?,  // how many dots to place (default: 40, or 26 with letters)
  count_by: Sequence = :ones,  // how the labels go on
  start: Start?,  // the first label, from 0 to 1000, for the same dots (not with letters)
} where start is none or count_by != :letters, "--start can't be used with letters"

Options is cli.Cli {
  drawing as "DRAWING"
  folder as "FOLDER"
  dots as "-n --dots N"
  count_by as "-c --count-by"
  start as "--start N"
}

// Each holds the message for the user.
type Failure = no_room(Text) | bad_input(Text) | not_saved(Text)

fn no_room_message(no_room: NoRoom, count: DotCount) -> Text {
  advice = if no_room.placed == 0 {
    "The drawing's lines are too small or too close together."
  } else {
    "Try --dots {no_room.placed}."
  }

  "could place only {no_room.placed} of {count} dots legibly. {advice}"
}

fn read_drawing(source: Path) -> Artwork {
  file = io.read(source) catch e { fail Failure.bad_input("{e}") }
  if (artwork.read(file) catch e { fail Failure.bad_input(e.message()) }) is some(found) {
    return found
  }

  text = file.utf8() else fail Failure.bad_input("{io.error(source, :not_utf8)}")
  Artwork { strokes: drawing.parse(text) catch e { fail Failure.bad_input(e.message()) } }
}

fn run(options: Options) {
  // A refusal changes no file.
  claim before io.make_folders(_) { maker.make returned _ }
  claim before io.lock(_, _, _) { maker.make returned _ }
  claim before io.remove(_, _) { maker.make returned _ }
  claim before io.save(_, _, _) { maker.make returned _ and io.remove returned _ }
  claim never uses files except [
    io.read,
    io.is_same_file,
    io.make_folders,
    io.lock,
    io.remove,
    io.save,
  ]

  // No page is changed until this run has had its turn at the folder.
  claim before io.remove(_, _) { io.lock returned _ }
  claim before io.save(_, _, _) { io.lock returned _ }

  // Nothing that the drawing names is read.
  claim io.read.calls.size <= 1

  source = options.drawing.path()
  Artwork { strokes, left_out } = read_drawing(source)
  picture = sharing.draw_once(page.fit(strokes))
  count = options.dots else options.count_by.usual_dots
  puzzle = maker.make(picture, options.count_by, count, options.start) catch e {
    var message = no_room_message(e, count)
    if options.start is not none and maker.fits(picture, options.count_by, count) {
      message.add(" All {count} fit without --start.")
    }

    fail Failure.no_room(message)
  }

  folder = options.folder.path()
  puzzle_file: Path = "{folder}/puzzle.svg"
  key_file: Path = "{folder}/key.svg"
  {
    io.make_folders(folder)
    if io.is_same_file(source, puzzle_file) or io.is_same_file(source, key_file) {
      fail Failure.bad_input("saving there would replace the drawing")
    }

    // Neither another run nor a save that fails may leave a key beside the wrong puzzle.
    _lock = io.lock("{folder}/")
    io.remove(key_file)
    io.save(puzzle_file, svg.puzzle_page(puzzle))
    io.save(key_file, svg.key_page(puzzle))
  } catch io.Error(e) {
    fail Failure.not_saved("{e}")
  }

  Console.print(summary(puzzle))
  if omission.notice(left_out) is some(notice) { Console.print(notice) }
  if maker.warning(picture, puzzle) is some(warning) { Console.print(warning_line(warning)) }
}

fn warning_line(warning: Warning) -> Text {
  advice = if warning.better is some(count) { "Try --dots {count}." } else { "Look at the key." }
  "Warning: some of the drawing's shape is lost. {advice}"
}

fn summary(puzzle: Puzzle) -> Text {
  count = puzzle.labels.size
  marks = grade.of(puzzle)
  """
    Dots: {count}, from {puzzle.labels[0].text} to {puzzle.labels[count - 1].text}
    Pencil lifts: {puzzle.stops.count(stop => stop.pencil == :lifts) - 1}
    Crowded dots: {marks.crowded_dots} (less than {grade.crowded_within / mm} mm from another)
    Long jumps: {marks.long_jumps} (over {grade.long_jump / mm} mm)
    Grade: {marks.level.name}
    """
}

fn main() -> u8 {
  options = cli.read<Options>("dot-to-dot") catch e { return cli.report(e) }
  run(options) catch failure {
    (code, message) = match failure {
      :no_room(message) => (u8(1), message)
      :bad_input(message) => (u8(2), message)
      :not_saved(message) => (u8(3), message)
    }

    return io.report(code, "dot-to-dot: {system.unquoted_line(message)}")
  }

  0
}
