// Keeps the page's address and the open castle in step.
import router
import widgets/toasts
import ./game
import ./navigation
import ./rules/links
import ./rules/mysteries { mystery_count }

task follow_the_address {
  restart on router.fragment()

  match links.read(router.fragment()) {
    :to(number) => navigation.choose(:mystery(number))
    :broken => explain_numbers()
    :unrelated => {}
  }

  write_ending()
}

action explain_numbers() {
  restart if running

  _ = await toasts.show_with_button(
    "Mystery castles are numbered 1 to {mystery_count}.",
    "OK",
    kind: :warning,
    duration: 0s,
  )
}

pub fn follow_the_castle() {
  explain_numbers.stop()
  write_ending()
}

// This adds nothing to the history, so Back doesn't lead through every castle that's been opened.
fn write_ending() {
  if game.open_id is :mystery(number) {
    if router.fragment() != links.ending(number) { router.replace("#{links.ending(number)}") }
  } else if links.read(router.fragment()) != :unrelated {
    // An odd path such as "//" can't be written as a link, so it's left with a bare "#".
    router.replace(Href.on_this_site(router.url.cut('#').0) else "#")
  }
}
