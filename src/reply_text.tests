fn lines_of(media_type: Str, body: Str) -> List<Text> {
  raw = "Content-Type: {media_type}\n\n{body}"
  own_lines(mime.parse(raw, mime.Limits {}).0)
}

test "an answer may be above, below or between quoted lines" {
  expect lines_of("text/plain", "a\n> {letters.marker}\nb\n >> roof: no\nc") == ["a", "b", "c"]
}

test "a quote with no marks runs to the end" {
  start = each("-----Original Message-----", "From: Ann\nSent: Monday\nTo: Vote", letters.marker)
  expect lines_of("text/plain", "roof: yes\n{start}\nroof: no") == ["roof: yes"]
}

test "a reply that has only HTML is read" {
  body = "<style>p \{}</style><div>roof:\n<s>no</s><b>yes</b></div>a<br>b<blockquote>c</blockquote>"
  expect lines_of("text/html", body) == ["roof: yes", "a", "b"]
}

test "a block quote with a bar beside it isn't an indent" {
  outlook = `<blockquote style="border:none;border-left:solid #ccc 1pt">`
  expect lines_of("text/html", "a{outlook}b</blockquote>c") == ["a", "c"]
}

test "the plain version is preferred, and decoded" {
  body = """
    --b
    Content-Transfer-Encoding: quoted-printable

    roof: y=
    es
    --b
    Content-Type: text/html

    other
    --b--
    """
  expect lines_of("multipart/alternative; boundary=b", body) == ["roof: yes"]
}

const flowed = "text/plain; format=flowed"

test "a flowed line goes on in the next, even if both are answers" {
  expect lines_of(flowed, "budget: yes \nroof: no ") == ["budget: yes roof: no"]
  expect lines_of(flowed, "a \n b \n > c\n \nd \n\ne") == ["a b > c", "d", "e"]
  expect lines_of("{flowed}; delsp=yes", "a  \nb \nc") == ["a bc"]
}

test "a flowed line stops at a signature, and at either end of a quotation" {
  expect lines_of(flowed, "a \n-- \nb \n> c \nd") == ["a", "--", "b", "d"]
}

test "other mail's lines aren't joined" {
  media_type = each("text/plain", "text/plain; format=fixed", "text/plain; delsp=yes")
  expect lines_of(media_type, "a \nb") == ["a", "b"]
  expect lines_of("text/html; format=flowed", "<pre>a \nb</pre>") == ["a", "b"]
}
