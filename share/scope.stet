// Which clients a comparison is of.
pub type Scope = firm | company(id: Text) | no_company | manager(id: Text) | unassigned

// How it's written in an address.
pub table Scope.code(self) -> Text {
  :firm        => ""
  :company(id) => id
  :no_company  => "no-company"
  :manager(id) => "manager-{id}"
  :unassigned  => "unassigned"
}

// A damaged code reads as a company that doesn't exist, and never as the firm.
pub fn Scope.with_code(code: Str) -> Scope {
  claim (result is :firm) == code.is_empty()

  if code.strip_prefix("manager-") is some(id) { return :manager(id) }
  match code {
    "" => :firm
    "no-company" => :no_company
    "unassigned" => :unassigned
    else => :company(code)
  }
}

test "a scope is read back from its code" {
  scope = each(
    Scope.firm,
    Scope.company("0a1"),
    Scope.no_company,
    Scope.manager("m0a1"),
    Scope.unassigned,
  )
  expect Scope.with_code(scope.code()) == scope
}
