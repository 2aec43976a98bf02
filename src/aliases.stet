// The office's routes for saying which codes stand for which species.
import error
import json { Json }
import server/http { Request, Response, Staff }
import server/verbs { Verbs }
import ./species { Species }
import ./state { Alias, Aliases, database, max_aliases }

pub fn add_routes(edit router: http.Router<Text>) {
  router.read("GET /species/aliases", show_aliases)

  // The body fits the most aliases with the longest names, even if each character is escaped.
  router.with(http.Options { max_body: 256 << 10 }, group => {
    group.write("PUT /species/aliases", put_aliases)
  })
}

data AliasView { code: Text, species: Text }
data ListView is Json { aliases: List<AliasView> }

fn view_of(aliases: Aliases) -> ListView {
  ListView { aliases: aliases.map(each => AliasView { code: each.code, species: each.species }) }
}

fn show_aliases(_: Staff<Text>) -> ListView { view_of(database.state().aliases()) }

// The office edits its list by sending it back, so a name has to fit as it's shown too. Capitals
// can be longer, as SS is for ß. A list that's already saved may have longer names.
type SentName = Species
  where not species.is_blank(it), "must be 1 to 60 characters",
    spelled(it).char_count() <= 60, "must be 1 to 60 characters as it's shown, in capitals"

data SentAlias { code: SentName, species: SentName }

type SentAliases = List<SentAlias> where it.size <= max_aliases

data SentList is Json { aliases: SentAliases }

fn SentList.to_aliases(self) -> Aliases {
  named = @aliases.map(sent => Alias { code: spelled(sent.code), species: spelled(sent.species) })
  for at, alias in named {
    if named[..at].any(earlier => earlier.code == alias.code) {
      fail bad_code(at, "repeats an earlier entry's code")
    }

    if named.any(other => other.species == alias.code) {
      fail bad_code(at, "is also an entry's species")
    }
  }

  named.sorted_by(each => each.code)
}

fn bad_code(at: Int, reason: error.Sentence) -> error.Error {
  error.with_field(error.bad_request(reason), "aliases[{at}].code")
}

// An upload's species is spelled once to be saved and again for a table, and so is this.
fn spelled(typed: Species) -> Text { species.in_table(species.canonical(typed)) }

fn put_aliases(caller: Staff<Text>, request: Request, sent: SentList) -> Response {
  aliases = sent.to_aliases()
  database.write(request, caller, (state, _) => {
    state.set_aliases(aliases)
    http.json_of(200, view_of(aliases))
  })
}
