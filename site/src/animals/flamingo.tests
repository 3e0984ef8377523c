import test_tabs { open_tab }
import ../rules/emblem { Shape }
import ../steps { shown_path }
import ./leg { standing_leg }

test "moving Simplicity takes no bite out of the shin" with test_tabs {
  lean = Shape { plumpness: -20, most_radii: 5 }
  (link, shape) = each(
    ("/?animal=flamingo", Shape {}),
    ("/?animal=flamingo&plump=-20&radii=5", lean),
    ("/?animal=flamingo&plump=-20&radii=5&facing=right", Shape { ..lean, faces_right: true }),
  )
  tab = open_tab(link)
  full = standing_leg(shown_path(tab), shape)
  for notch in 1..=7 {
    tab.type("Simplicity", "{notch}")
    leg = standing_leg(shown_path(tab), shape)
    for i, level in leg { expect level.width() >= full[i].width() - 1.0 }
  }
}
