expect Occasion.for_word("HEART") == :cup(:heart)
expect Occasion.for_word("PLAYER") == :friendly("PLAYER")

expect [2, 3, 5].map(cars => against_par(cars, 3)) == ["1 under par", "on par", "2 over par"]
