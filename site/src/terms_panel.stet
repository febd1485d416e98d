// A lease's current terms, and what each version changed.
import locale
import extra/diff_view
import extra/prose_diff { Paragraph }
import ../../src/lease { Terms }
import ../../src/leases
import ./words

pub view TermsPanel(lease_id: Str) {
  live loaded = Server.leases.versions(lease_id)

  versions = @loaded else return
  current = versions.last() else return

  <div class="columns">
    <div class="stack">
      <h2>"Version {versions.size}, issued {locale.date(current.issued_on)}"</h2>
      <TermsText terms={current.terms}/>
    </div>
    <div class="stack">
      for i in reverse 1..versions.size {
        <h2>"What version {i + 1} changed, on {locale.date(versions[i].issued_on)}"</h2>
        <diff_view.Prose
          before={paragraphs(versions[i - 1].terms)}
          after={paragraphs(versions[i].terms)}
        />
      }
    </div>
  </div>
}

pub view TermsText(terms: Terms) {
  <dl class="facts">
    for (label, fact) in facts(terms) key label { <dt>{label}</dt><dd>{fact}</dd> }
  </dl>
  <p class="wording">{terms.wording}</p>
}

fn facts(terms: Terms) -> List<(Text, Text)> {
  labeled: List<(Text, Text)> = [
    ("Lessee", terms.lessee),
    ("Rent", terms.rent),
    ("Length", terms.length),
    ("Consent needed", "{words.threshold(terms.threshold)} of the whole tract"),
  ]
  labeled.filter(((_, fact)) => not fact.is_blank())
}

fn paragraphs(terms: Terms) -> List<Paragraph> {
  lines = facts(terms).map(((label, fact)) => "{label}: {fact}").join("\n")
  prose_diff.from_text("{terms.title}\n{lines}\n{terms.wording}")
}
