// The catalog that the page shows.
import ./sample

pub live catalog = sample.catalog()
