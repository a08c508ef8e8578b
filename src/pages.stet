// Lays out the directory as HTML. All of its words come from the editor's files.

import markup
import parallel
import text_search
import ./alternatives { Advice, Suggestion }
import ./date_picker
import ./directory { Directory, Pharmacy }
import ./edition { Edition }
import ./facts { Facts, Guide, Listing, Referral, Survey }
import ./guide { Stretch }
import ./phrases { Phrase }

const style: [u8] = embed "style.css"

// Enough to keep the cores busy. A town's pages can take megabytes, so few are held at once.
const towns_at_once = 32

// Passes each of the site's files to `add`, with its path. Returns the ids of the towns whose pages
// have a closed day with no alternative, for the editor to look into.
pub fn write_site<E>(
  survey: Survey,
  editions: [Edition],
  add: fn(Str, [u8]) fails E,
) -> List<Text> {
  add("style.css", style)
  add("index.html", front_page(editions).text())

  printers = editions.map(edition => Printer { directory: survey.directory, edition, editions })
  for printer in printers {
    add("{printer.code()}/index.html", printer.index_page().text())
  }

  var stranded = List<Text>()
  towns = List.filled_by(survey.directory.towns.size, at => Size(at))
  for batch in towns.chunks(towns_at_once) {
    for at, made in parallel.map(batch, town => town_files(survey, printers, town)) {
      if made.has_dead_end { stranded.push(survey.directory.towns[batch[at]].id) }
      for (path, page) in made.pages { add(path, page.text()) }
    }
  }

  stranded
}

data TownFiles { pages: List<(Text, Html)>, has_dead_end: Bool }

fn town_files(survey: Survey, printers: [Printer], town: Size) -> TownFiles {
  // Every edition of a town's pages is made from the same facts, which are that town's.
  claim before Printer.town_page(_, printed, facts) { facts == survey.facts(printed) }
  claim before Printer.guide_page(_, printed, guides) { guides == survey.guides(printed) }

  facts = survey.facts(town)  // Once, so that the editions can't differ.
  guides = survey.guides(town)
  id = survey.directory.towns[town].id
  var pages = List<(Text, Html)>()
  for printer in printers {
    pages.push(("{printer.code()}/towns/{id}.html", printer.town_page(town, facts)))
    pages.push(("{printer.code()}/guides/{id}.html", printer.guide_page(town, guides)))
  }

  TownFiles { pages, has_dead_end: facts.has_dead_end() }
}

fn document(language: Str, title: Str, stylesheet: Html, body: Html) -> Html {
  """
    <!doctype html>
    <html lang="{language}">
    <meta charset="utf-8">
    <meta name="viewport" content="width=device-width, initial-scale=1">
    <title>{title}</title>
    {stylesheet}
    {body}
    </html>

    """
}

fn index_title(edition: Edition) -> Text {
  edition.phrases.say(:index_title, ["{edition.year.number}"])
}

fn front_page(editions: [Edition]) -> Html {
  var links = List<Html>()
  for edition in editions {
    code = edition.phrases.language.name
    name = edition.phrases.say(:language_name)
    links.push(
      "<li lang='{code}'><a href='./{code}/index.html'>{name}</a> · {index_title(edition)}</li>\n"
    )
  }

  title = editions.map(edition => index_title(edition)).join(" · ")
  document(
    "mul",
    title,
    "<link rel='stylesheet' href='style.css'>",
    "<h1>{title}</h1>\n<ul>\n{links}</ul>",
  )
}

type Printer { directory: read Directory, edition: read Edition, editions: [Edition] }

fn Printer.code(self) -> Str { @edition.phrases.language.name }

fn Printer.say(self, phrase: Phrase) -> Text { @edition.phrases.say(phrase) }

fn Printer.town_name(self, town: Size) -> Str {
  @directory.towns[town].name(@edition.phrases.language)
}

fn Printer.title(self, phrase: Phrase, town: Size) -> Text {
  @edition.phrases.say(phrase, [@town_name(town), "{@edition.year.number}"])
}

// Links to a page in each language, given its folder and its town's id, or else to each index.
fn Printer.language_links(self, page: (Str, Str)?) -> Html {
  var links = List<Html>()
  for edition in @editions {
    code = edition.phrases.language.name
    name = edition.phrases.say(:language_name)
    link: Html = if code == @code() {
      "<span aria-current='page'>{name}</span>\n"
    } else if page is some((folder, id)) {
      "<a lang='{code}' href='../../{code}/{folder}/{id}.html'>{name}</a>\n"
    } else {
      "<a lang='{code}' href='../{code}/index.html'>{name}</a>\n"
    }

    links.push(link)
  }

  Html.join(links)
}

fn Printer.index_page(self) -> Html {
  var towns = List.filled_by(@directory.towns.size, at => Size(at)), items = List<Html>()
  towns.sort_by(at => text_search.fold(@town_name(at)))
  for at in towns {
    town = @directory.towns[at]
    items.push("<li><a href='./towns/{town.id}.html'>{@town_name(at)}</a> {town.canton}</li>\n")
  }

  title = index_title(@edition)
  document(
    @code(),
    title,
    "<link rel='stylesheet' href='../style.css'>",
    """
      <nav>
      {@language_links(none)}</nav>
      <h1>{title}</h1>
      <ul class='towns'>
      {items}</ul>
      """,
  )
}

fn Printer.town_page(self, town: Size, facts: Facts) -> Html {
  var body = List<Html>()
  match facts {
    :listings(listings) => {
      for listing in listings { body.push(@listing(listing, town)) }
      body.push("<footer>{@say(:legend)}</footer>")
    }
    :no_pharmacy(referrals) =>
      body.push("<p>{@say(:no_pharmacy)}</p>\n{@referrals(referrals, town, :all_shut)}")
  }

  id = @directory.towns[town].id
  title = @title(:town_title, town)
  document(
    @code(),
    title,
    "<link rel='stylesheet' href='../../style.css'>",
    """
      <nav>
      <a href='../index.html'>{@say(:all_towns)}</a>
      {@language_links(("towns", id))}</nav>
      <h1>{title}</h1>
      <p><a href='../guides/{id}.html'>{@title(:guide_title, town)}</a></p>
      {body}
      """,
  )
}

fn Printer.listing(self, listing: Listing, town: Size) -> Html {
  pharmacy = @directory.pharmacies[listing.pharmacy]
  contact = [pharmacy.address, pharmacy.phone].filter(text => not text.is_empty()).join(" · ")
  var lines = List<Html>()
  for line in @edition.schedule(listing.schedule) { lines.push("<li>{line}</li>\n") }

  closed_days: Html = if listing.closed_days.is_empty() {
    ""
  } else {
    referrals = @referrals(listing.closed_days, town, :none_open)
    "<details open>\n<summary>{@say(:closed_days)}</summary>\n{referrals}\n</details>\n"
  }

  """
    <section id='{pharmacy.id}'>
    <h2>{pharmacy.name}</h2>
    <address>{contact}</address>
    <ul class='schedule'>
    {lines}</ul>
    {closed_days}</section>

    """
}

// `nowhere` is what to say for dates that have no suggestion.
fn Printer.referrals(self, referrals: [Referral], town: Size, nowhere: Phrase) -> Html {
  var rows = List<Html>()
  for referral in referrals {
    advice = @advice(referral.advice, town, nowhere)
    rows.push("<tr><td>{@edition.dates(referral.days)}</td><td>{advice}</td></tr>\n")
  }

  """
    <table>
    <tr><th>{@say(:dates_heading)}</th><th>{@say(:nearest_heading)}</th></tr>
    {rows}</table>
    """
}

fn Printer.advice(self, advice: Advice, town: Size, nowhere: Phrase) -> Html {
  nearest = advice.nearest else return "<p>{@say(nowhere)}</p>"
  first: Html = "<p>{@suggestion(nearest, town)}</p>"
  second = advice.other_times else return first
  "{first}<p>{@say(:other_times)} {@suggestion(second, town)}</p>"
}

type PageKind = town_page | guide_page

fn Printer.listing_link(self, pharmacy: Pharmacy, from: PageKind) -> Html {
  page = @directory.towns[pharmacy.town].id
  match from {
    :town_page => "<a href='./{page}.html#{pharmacy.id}'>{pharmacy.name}</a>"
    :guide_page => "<a href='../towns/{page}.html#{pharmacy.id}'>{pharmacy.name}</a>"
  }
}

fn Printer.suggestion(self, suggestion: Suggestion, town: Size) -> Html {
  pharmacy = @directory.pharmacies[suggestion.pharmacy]
  link = @listing_link(pharmacy, from: :town_page)
  place = @edition.place(pharmacy, suggestion.minutes, town, @directory)
  "{link}, {place}<br><span class='hours'>{@edition.hours(suggestion.hours)}</span>"
}

fn Printer.guide_page(self, town: Size, guides: [Guide]) -> Html {
  var sections = List<Html>(), anchors: List<Text> = List.filled(@edition.year.size(), "")
  for each in guides {
    anchor = "{@edition.year.date(each.days[0])}"
    for day in each.days { anchors[day] = anchor }

    var lines = List<Html>()
    for stretch in each.stretches { lines.push(@stretch(stretch, town)) }
    dates = @edition.dates(each.days)
    sections.push("<section id='{anchor}'>\n<h2>{dates}</h2>\n<ul>\n{lines}</ul>\n</section>\n")
  }

  id = @directory.towns[town].id
  title = @title(:guide_title, town)
  document(
    @code(),
    title,
    "<link rel='stylesheet' href='../../style.css'>",
    """
      <nav>
      <a href='../towns/{id}.html'>{@title(:town_title, town)}</a>
      {@language_links(("guides", id))}</nav>
      <h1>{title}</h1>
      <p>{@say(:guide_note)}</p>
      {date_picker.months(@edition, anchors)}
      <div class='guides'>
      {sections}</div>
      """,
  )
}

fn Printer.stretch(self, stretch: Stretch, town: Size) -> Html {
  line = @edition.stretch(stretch, town, @directory)
  link: Html = line.pharmacy.map(pharmacy => @listing_link(pharmacy, from: :guide_page)) else ""
  "<li><b>{line.times}</b> {link}{line.rest}</li>\n"
}
