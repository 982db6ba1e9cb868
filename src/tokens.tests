test "a token is found as it was written" {
  token = new()
  expect codes_in("Re: [vote-2027] Elm {show_code(token)}") == ["2027", token]
  expect attempts_in("Message-ID: <{show_attempt(token)}@elm.test>") == [token]
  expect has_code("Re: [vote-2027] Elm {show_code(token)}")
}

test has_code {
  "[vote-744cb9a9fb3d5583744e]"       => true
  "[vote-[vote-744cb9a9fb3d5583744e]" => true
  "[vote-744cb9a9fb3d5583744e"        => false
  "[vote-744cb9a9fb3d5583744e0]"      => false
  "[vote-744CB9A9FB3D5583744E]"       => false
  "[vote-2027]"                       => false
}
