// The line under the bench sheet.
import extra/data_table/grid
import ./rows { Row }

// The grid draws that line itself, and takes no words from outside, though it can't know what was
// kept of a paste. So the page's words are drawn in a second line that looks the same, and
// whichever of the two speaks empties the other.
pub helper sheet_line(cursor: grid.cursor<Row>) {
  pub var own_words = ""
  var is_fresh = false

  // Whether it should float into sight, since the end of the sheet may not be.
  pub live is_raised = @is_fresh or cursor.editing is not none

  // Call this only while no cell is open, so that `cancel` does nothing but empty the grid's line.
  pub fn say(words: Str) {
    cursor.cancel()
    @own_words = words
  }

  task give_way_to_grid {
    run while not cursor.news.is_empty() or cursor.editing is not none

    @own_words = ""
  }

  task age {
    restart on cursor.news, @own_words

    @is_fresh = true
    await sleep(6s)
    @is_fresh = false
  }
}
