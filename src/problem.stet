// Why a call was refused. A call that's refused changes nothing.

pub table Problem  | message: Str {
  bad_name         | "a name or title has to be UTF-8, and can't be blank"
  duplicate_binder | "another binder already has that name"
  unknown_binder   | "there is no such binder"
  unknown_document | "there is no such document"
  unknown_edition  | "no such edition has been circulated"
  no_pages         | "there has to be at least one page"
}

export fn Problem.explanation(self) -> Str { @message }
