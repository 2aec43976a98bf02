// The office's routes for saying which codes stand for which species.
import error
import json { Json }
import server/http { Request, Response, Staff }
import server/verbs { Verbs }
import ./species { AliasName }
import ./state { Alias, Aliases, database, max_aliases }

pub fn add_routes(edit router: http.Router<Text>) {
  router.read("GET /species/aliases", show_aliases)

  // The body fits the most aliases with the longest names, even if each character is escaped.
  router.with(http.Options { max_body: 256 << 10 }, group => {
    group.write("PUT /species/aliases", put_aliases)
  })
}

data AliasView { code: Text, species: Text }
data ListView is Json { aliases: List<AliasView> }

fn view_of(aliases: Aliases) -> ListView {
  ListView { aliases: aliases.map(each => AliasView { code: each.code, species: each.species }) }
}

fn show_aliases(_: Staff<Text>) -> ListView { view_of(database.state().aliases()) }

data SentAlias { code: AliasName, species: AliasName }

type SentAliases = List<SentAlias> where it.size <= max_aliases

data SentList is Json { aliases: SentAliases }

fn SentList.to_aliases(self) -> Aliases {
  named = @aliases.map(sent => Alias {
    code: species.typed_in_table(sent.code),
    species: species.typed_in_table(sent.species),
  })

  for at, alias in named {
    if named[..at].any(earlier => earlier.code == alias.code) {
      fail bad_code(at, "repeats an earlier entry's code")
    }

    if named.any(other => other.species == alias.code) {
      fail bad_code(at, "is also an entry's species")
    }
  }

  named.sorted_by(each => each.code)
}

fn bad_code(at: Int, reason: error.Sentence) -> error.Error {
  error.with_field(error.bad_request(reason), "aliases[{at}].code")
}

fn put_aliases(caller: Staff<Text>, request: Request, sent: SentList) -> Response {
  aliases = sent.to_aliases()
  database.write(request, caller, (state, _) => {
    state.set_aliases(aliases)
    http.json_of(200, view_of(aliases))
  })
}
