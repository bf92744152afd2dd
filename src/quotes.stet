// Shares out the rows on the back among the memories that the writer chose to quote.
import ./ruler { Ruler }

// The memory for each row, if it has one.
pub data Quotes { yearly: Int? = none, middle: Int? = none, daily: Int? = none }

// Gives a row to a memory, by the `coarsest` ruler that stops on its date, or returns false if the
// rows can't take it. The order of the calls makes no difference to whether they all fit, but the
// daily row keeps the last that it can take.
pub fn Quotes.add(edit self, memory: Int, coarsest: Ruler) -> Bool {
  match coarsest {
    :yearly if @yearly is none => @yearly = memory
    :middle if @middle is none => @middle = memory
    :daily if @daily is none => @daily = memory
    :daily if @middle is none => @middle = replace(edit @daily, memory)
    else => return false
  }

  true
}
