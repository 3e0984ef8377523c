// Has the address follow the design, and the design follow Back and Forward.
import router
import ./design { Design }
import ./link { link_to, read_link }
import ./studio

pub fn design_in_address() -> Design { read_link(name => router.query(name)) }

// The address is the only place where a design is saved, so this doesn't wait for a pause. The
// router stays within a browser's limit on changes by itself.
task follow_with_address {
  restart on studio.chosen

  // Rewriting an address that Back or Forward has just brought up would drop its #.
  if router.arrival == :back_forward and design_in_address() == studio.chosen { return }
  router.replace(link_to(studio.chosen))
}

// Once a # has been added by hand, Back and Forward can change the address of a page that's open.
task follow_back_and_forward {
  run while router.arrival == :back_forward
  restart on router.url

  arrived = design_in_address()
  if arrived != studio.chosen { studio.change(it => it = arrived) }
}
