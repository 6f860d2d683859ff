import system { FakeLog, FakeStdout }

test "the amendment keeps the signed numbers, and cites the new paragraph" {
  var stdout = FakeStdout.new()
  code = with Console = edit stdout, Log = FakeLog.new() { main() }
  expect code == 0

  (_, amended) = stdout.out.utf8_lossy().cut_text("AS AMENDED\n")
  expect amended == """
    1 The Supplier shall do the work in clause 1 of Schedule 1 for the fees in clause 2(1)
    1A The Customer may audit claims under clause 2(1)(aA)
    2 Payment
      (1) The Customer shall pay
        (a) the daily rate, and
        (aA) overtime, and
        (b) expenses of up to a tenth of what's due under paragraph (a)
      (2) Interest runs on any sum under subclause (1)(a) that's late
    Schedule 1 The work
      1 Survey the site
      2 Report on clause 1 with receipts for clause 2(1)(b) of this Agreement

    """
}
