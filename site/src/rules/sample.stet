// The matrix that a first visit opens with. It's simplified for teaching, and has gaps on purpose.
import ./matrix { Matrix }
import ./spreadsheet

const file: Str = embed "sample.csv"

pub const amber_insects: Matrix = spreadsheet.read(file) catch _ {
  panic("the sample is a valid matrix")
}
