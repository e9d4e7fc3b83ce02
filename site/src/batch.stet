// The parts that an editor is thinking of discontinuing. They aren't saved.
import router
import ./rules/links { PartNumber }
import ./store

var picked = List<PartNumber>()

// A part is only left out while it's off sale, so an Undo puts it back.
pub live numbers = @picked.filter(number => store.catalog.is_on_sale(number))

pub fn set(chosen: [PartNumber]) { @picked = chosen }

// Adds to the batch, so that one can be gathered over several searches, and shows what it would do.
pub fn add_and_review(chosen: [PartNumber]) {
  set(@numbers + chosen.filter(number => not @numbers.has(number)))
  router.push("/discontinue")
}
