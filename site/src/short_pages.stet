// Tells an officer which pages of an open book are short. It's never printed, since a trainee may
// be handed that sheet.
import ../../src/progress { PageProgress }

pub view ShortPages(pages: [PageProgress]) {
  live names = pages.filter(page => not page.gaps.is_empty()).map(page => copy page.trainee.name)

  if not @names.is_empty() {
    <p class="alert warning screen-only">
      if @names.size == 1 {
        "{@names[0]}'s page is short."
      } else {
        "These pages are short: {@names.join(", ")}."
      }
    </p>
  }
}
