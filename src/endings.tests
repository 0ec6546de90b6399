// Tries each kind of regular ending, as an echo and on the ignore list.
import ./invented { Family, Syllable, root }
import ./listing { listed }

test "any two regular forms echo, unless any form is ignored" (first: Syllable, second: Syllable?) {
  for family in Family.all {
    forms = family.forms.words().map(form => form.replace("~", root("zv", first, second)))
    stranger = family.forms.replace("~", root("kv", first, second))
    for one in forms {
      for other in forms {
        text = "the {one} or her {other}"
        expect listed(text, stranger) == ["{one}/{other}"]
        for ignored in forms { expect listed(text, ignored).is_empty() }
      }
    }
  }
}
