fn poem_folios(lengths: [Size], first: Size) -> List<Size> {
  first_folios(lengths.map(pages => Footprint { form: :poem, pages }), first)
}

expect poem_folios([1, 2, 2, 1, 3, 1, 1, 2], 4) == [4, 6, 8, 10, 11, 14, 15, 16]
expect poem_folios([2], 5) == [6]
