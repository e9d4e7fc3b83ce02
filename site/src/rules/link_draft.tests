import ./fixtures { Tangle }

test "a link that's opened and saved stays as it was" (tangle: Tangle) {
  catalog = tangle.catalog()
  for link in catalog.links {
    expect LinkDraft.of(link).link(catalog) == Link { ..link, id: 0 }
  }
}
