expect working_of(Shape { form: :square, side: 7 }, 2, 25) == "5 × 5"
expect working_of(Shape { form: :ridge, side: 5, stretch: 3 }, 1, 22) == "4 × 7 − 6"
expect working_of(Shape { form: :steps, side: 7 }, 2, 9) == "3 × 3"
expect working_of(Shape { form: :triangle, side: 7 }, 1, 17) == "1 + … + 6 − 4"
expect working_of(Shape { form: :wedge, side: 6 }, 2, 3) == "1 + 2"
