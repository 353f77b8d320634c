galley-5 3030283b06d2d1040aa177f0b1c145f8af2d6494cab3a8f484da81caf65b0abc
{"source":"66448dfb542f71c50cbd3bd02b663651d15a1435f2a471390b2b1d4fd76cebae","format":{"width":20,"lines":4,"numerals":"arabic"},"first_page":1,"assumptions":[{"label":"x","folio":{"number":1,"numerals":"arabic"},"slot":{"width":1,"narrowings":0}},{"label":"x","serial":0,"folio":{"number":1,"numerals":"arabic"},"slot":{"width":9,"narrowings":0},"printed_on":{"number":1,"numerals":"arabic"}}],"entries":[{"term":{"main":"b"},"runs":[{"first":1,"last":1,"numerals":"arabic"}]}],"index_rooms":[{"length":1,"used":1,"is_shrinking":false,"flips":0}],"page_count":2,"places":[{"label":"x","offset":0}],"marks":[{"mark":{"kind":"here","written":"b"},"offset":0}],"edition":"b88b551643d7f67146acc686da0f1cd8fa226e0eefdc7ac6063995520f88efa8"}
[{"folio":{"number":1,"numerals":"arabic"},"items":[{"text":"a"},{"label":"x"},{"mark":{"kind":"here","written":"b"}},{"text":" "},{"reference":{"label":"x","folio":{"number":1,"numerals":"arabic"}}},{"text":" "},{"reference":{"label":"x","serial":0,"folio":{"number":1,"numerals":"arabic"}}},"line_end","line_end","index",{"entry":"b, 1"},"line_end","line_end"]},{"folio":{"number":2,"numerals":"arabic"},"items":["line_end","line_end","line_end","line_end"]}]
