// What Augusta holds against Vivienne.
part of history

fn jasmine() -> Grievance {
  Grievance {
    story: """
      Vivienne carried the jasmine out of your grandmother's porch on the day of the funeral, while
      Augusta was seeing to the sandwiches. It stands in her front window, which Augusta has no
      reason to walk past, and does.
      """,
    is_raw: true,
    jab: Line {
      words: words("she still overwaters %", "you still overwater %"),
      worst: "overwater",
      milder: "water",
    },
    overture: Line {
      words: words(
        "% looked well in her vulgar window last June",
        "% looked well in your vulgar window last June",
      ),
      worst: "vulgar",
      ending: tender("and I missed two buses looking", "and she missed two buses looking"),
    },
    retort: Line {
      words: words(
        "she would have made a lethal nurse for %",
        "you would have made a lethal nurse for %",
      ),
      worst: "lethal",
      ending: barbed("and even her cat moved next door", "and even your cat moved next door"),
    },
    guarded: Line {
      words: words(
        "% is managing without her beastly advice",
        "% is managing without your beastly advice",
      ),
      worst: "beastly",
      ending: tender("but I never know when to prune", "but she never knows when to prune"),
    },
    thaw: Line {
      words: words(
        "there is room for % in her poky porch, if she wants a turn",
        "there is room for % in your poky porch, if you want a turn",
      ),
      worst: "poky",
      ending: tender("and I could come on Tuesdays", "and she could come on Tuesdays"),
    },
    puzzled: Line {
      words: words(
        "only a lunatic would bring up % at a wedding",
        "only a lunatic would bring up % at a wedding",
      ),
      worst: "lunatic",
      milder: "sister",
      ending: tender("and I thought nobody else knew", "and she thought nobody else knew"),
    },
  }
}
