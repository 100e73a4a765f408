expect overlap(Lengths { min: 2 }, Lengths { max: 5 }) == Lengths { min: 2, max: 5 }
expect overlap(Lengths { max: 3 }, Lengths { min: 3, max: 5 }) == Lengths { min: 3, max: 3 }
expect overlap(Lengths { min: 4 }, Lengths { max: 3 }) is none
