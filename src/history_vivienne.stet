// What Vivienne holds against Augusta.
part of history

fn piano() -> Grievance {
  Grievance {
    story: """
      They learned duets on that piano, Augusta at the bottom, counting, and Vivienne at the top,
      not. When the house was cleared Augusta sold it, and Vivienne found out by hearing it through
      the wall of a public house.
      """,
    is_raw: true,
    jab: Line {
      words: words(
        "I hope she enjoyed her grubby profit on %",
        "she hopes you enjoyed your grubby profit on %",
      ),
      worst: "grubby",
      ending: tender(
        "and I still know my half of the duet",
        "and she still knows her half of the duet",
      ),
    },
    overture: Line {
      words: words("I miss her plodding way with %", "she misses your plodding way with %"),
      worst: "plodding",
      ending: tender(
        "and nobody else could keep me in time",
        "and nobody else could keep her in time",
      ),
    },
    retort: Line {
      words: words(
        "% is well out of reach of her sticky fingers",
        "% is well out of reach of your sticky fingers",
      ),
      worst: "sticky",
      ending: barbed(
        "and the neighbours wrote to thank me",
        "and the neighbours wrote to thank her",
      ),
    },
    guarded: Line {
      words: words(
        "% is not as simple a matter as her tiny mind supposes",
        "% is not as simple a matter as your tiny mind supposes",
      ),
      worst: "tiny",
      ending: barbed("and somebody had to be practical", "and somebody had to be practical"),
    },
    thaw: Line {
      words: words(
        "I sometimes visit % at that sordid little pub",
        "she sometimes visits % at that sordid little pub",
      ),
      worst: "sordid",
      ending: tender("and I kept the stool", "and she kept the stool"),
    },
    puzzled: Line {
      words: words(
        "she has a deranged memory if she thinks I had any dealings with %",
        "you have a deranged memory if you think she had any dealings with %",
      ),
      worst: "deranged",
      milder: "remarkable",
      ending: tender(
        "and I hope she is getting enough sleep",
        "and she hopes you are getting enough sleep",
      ),
    },
  }
}
