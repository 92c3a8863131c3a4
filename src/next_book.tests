import ./samples

const roofs = "table,value,factor\nbase,,100\nroof,0..,1\nroof,\"flat, tar\",1"

fn next_book_of(
  book_text: Str,
  old_rates: Str = roofs,
  new_rates: Str = roofs,
  ages: [Text] = [],
) -> Text {
  (piece, rerater) = samples.open(book_text, samples.rates_from(old_rates, new_rates))
  next = NextBook(rerater, ages)
  (next.header_line() + next.rows(piece, rerater).csv).utf8_lossy()
}

test "a renewed policy has each detail as it stands, spelled as the book spelled it" {
  book_text = """
    requested:roof,policy,roof,premium,new:roof
    ,a,007,50,
    ,b,1,100.5,02
    "flat, tar","c",1,200.00,2
    """
  expect next_book_of(book_text) == """
    requested:roof,policy,roof,premium,new:roof,referred:reason
    ,a,007,55.00,,
    ,b,02,100.00,,
    ,c,"flat, tar",190.00,,

    """
}

test "a referred policy keeps its cells, apart from those of dropped tables" {
  book_text = """
    policy,new:alarm,referred:reason,premium,roof,alarm,requested:roof
    a,bell,,050.5,1,none,thatch
    b,,"see ""file""",70,1,none,2
    """
  expect next_book_of(book_text, "{roofs}\nalarm,none,1") == """
    policy,referred:reason,premium,roof,requested:roof
    a,requested:roof 'thatch' is outside the new tables,050.5,1,thatch
    b,"see ""file""",70,1,2

    """
}

test "a renewed policy's number ages from where its changes leave it, and nothing else does" {
  book_text = """
    policy,premium,new:roof,roof,requested:roof
    a,100,,9,
    b,100,10,9,
    c,100,10,9,00
    d,100,,9,"flat, tar"
    e,100,10,9,thatch
    """
  expect next_book_of(book_text, ages: ["roof", "roof"]) == """
    policy,premium,new:roof,roof,requested:roof,referred:reason
    a,100.00,10,9,,
    b,100.00,11,10,,
    c,100.00,1,00,,
    d,100.00,,"flat, tar",,
    e,100,10,9,thatch,requested:roof 'thatch' is outside the new tables

    """
}

test "a row may grow to 1,000,000 bytes, and a longer one is reported at its line" {
  (before, line) = each(("", 1), ("a,1,1\n".repeat(200), 201), ("\n\"a,b\",1,1\r\n\n", 4))
  header = "policy,premium,roof\n"
  id = "x".repeat(max_row_size - ",100.00,1,".size)
  expect next_book_of("{header}{before}{id},100,1\n").ends_with("\n{id},100.00,1,\n")
  _ = next_book_of("{header}{before}x{id},100,1\n") catch Mistake(found) {
    expect found == too_long(line)
    return
  }

  expect false
}

test "a header may grow to 1,000,000 bytes too" {
  extra = each(0, 1)
  name = "x".repeat(max_row_size - "policy,premium,,referred:reason".size + extra)
  rates = "table,value,factor\nbase,,5\n{name},1,1"
  if extra == 0 {
    expect next_book_of("policy,premium,{name}", rates, rates).size == max_row_size + 1
  } else {
    expect next_book_of("policy,premium,{name}", rates, rates) fails Mistake { line: 1, .. }
  }
}
