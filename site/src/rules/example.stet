// A made-up recording, for a visitor who wants to see what the page does before typing.
import ./passages { Passage }
import ./script { perform }

pub const passage = Passage.garden

pub const presses = perform(
  "a+ll we[r]ek th+e bees hav[c]e been+ buzzing* in t[y]he app+le trees, s+o i[o] wil'l "
    + "carry m[n]y cof+fee ac+ross the g[h]rass an+d si*t a[s] lit+tle."
)
