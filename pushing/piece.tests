expect is_one_piece(Mask.disc(each(1, 2, 7, 40)))
expect is_one_piece(Mask.parse("###\n#.#\n###"))
expect is_one_piece(Mask.parse("..#.#\n#.#.#\n#####"))
expect not is_one_piece(Mask.parse("#.#"))
expect not is_one_piece(Mask.parse("##.\n..#"))
