// What an editor is shown before they post a chapter. The page sends it back with the chapter,
// which the server refuses if it's no longer right.
import ./clearing { Clearings }
import ./endings { can_be_right, must_be_right }
import ./plot { Link, Outcome, Pick, Plot }
import ./settling { Verdict, after_chapter }
import ./strands { certain_answers, possible_answers }

// The last three lists leave out the answers that the chapter clears or brings back itself, and the
// last two only have answers to the questions that it leaves open.
pub data Warning {
  lifted_links: List<Link> = [],
  lifted_clearings: List<Pick> = [],
  revived: List<Pick> = [],
  ruled_out: List<Pick> = [],
  made_certain: List<Pick> = [],
}

pub fn Warning.new(plot: Plot, verdicts: [Verdict], clearings: Clearings) -> Warning {
  spec after = after_chapter(plot, verdicts, clearings)
  spec are_open = verdicts.all_distinct(verdict => verdict.question)
    and every verdict in verdicts { plot.question(verdict.question)?.outcome == Outcome.open }

  // This leaves out any link that an earlier chapter has lifted.
  claim if are_open {
    every link: Link {
      result.lifted_links.has(link)
        == (plot.links.has(link)
          and (every pick in link.picks { plot.outcome(pick.question) is not :contradicted })
          and any pick in link.picks {
            any verdict in verdicts {
              verdict.question == pick.question and verdict.outcome is :contradicted
            }
          })
    }
  }

  claim every pick: Pick {
    result.lifted_clearings.has(pick)
      == (after.offers(pick)
        and after.is_cleared(pick)
        and after.outcome(pick.question) is :contradicted
        and plot.outcome(pick.question) is not :contradicted)
  }

  claim every pick: Pick {
    result.revived.has(pick)
      == (not clearings.picks().has(pick)
        and can_be_right(after, pick)
        and not can_be_right(plot, pick))
  }

  claim every pick: Pick {
    result.ruled_out.has(pick)
      == (not clearings.picks().has(pick)
        and after.outcome(pick.question) is :open
        and can_be_right(plot, pick)
        and not can_be_right(after, pick))
  }

  claim every pick: Pick {
    result.made_certain.has(pick)
      == (not clearings.picks().has(pick)
        and after.outcome(pick.question) is :open
        and must_be_right(after, pick)
        and not must_be_right(plot, pick))
  }

  (later, named) = (after_chapter(plot, verdicts, clearings), clearings.picks())
  proof if are_open { settling.follows_its_verdicts(plot, verdicts, clearings) }
  (was_possible, possible) = (possible_answers(plot), possible_answers(later))
  lost = without(was_possible, possible)
  decided = without(certain_answers(later), certain_answers(plot))
  Warning {
    lifted_links: lifted_links(plot, later),
    lifted_clearings: lifted_clearings(plot, later),
    revived: without(without(possible, was_possible), named),
    ruled_out: still_open(later, without(lost, named)),
    made_certain: still_open(later, without(decided, named)),
  }
}

fn lifted_links(plot: Plot, later: Plot) -> List<Link> {
  plot.links.filter(link => later.has_lifted(link) and not plot.has_lifted(link))
}

// A contradicted question keeps its list of cleared answers, though they no longer count.
fn lifted_clearings(plot: Plot, later: Plot) -> List<Pick> {
  claim every pick: Pick {
    result.has(pick)
      == (later.offers(pick)
        and later.is_cleared(pick)
        and later.outcome(pick.question) is :contradicted
        and plot.outcome(pick.question) is not :contradicted)
  }

  later.picks()
    .filter(pick => later.outcome(pick.question) is :contradicted and later.is_cleared(pick))
    .filter(pick => plot.outcome(pick.question) is not :contradicted)
}

fn without(picks: [Pick], unwanted: [Pick]) -> List<Pick> {
  claim every pick: Pick {
    result.has(pick) == (picks.has(pick) and not unwanted.has(pick))
  }

  picks.filter(pick => not unwanted.has(pick))
}

fn still_open(plot: Plot, picks: [Pick]) -> List<Pick> {
  claim every pick: Pick {
    result.has(pick) == (picks.has(pick) and plot.outcome(pick.question) is :open)
  }

  picks.filter(pick => plot.outcome(pick.question) is :open)
}
