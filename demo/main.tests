import system { FakeLog, FakeStdout }

test "the survey is printed with its borrowed values marked" {
  var stdout = FakeStdout.new()
  code = with Console = edit stdout, Log = FakeLog.new() { main() }
  expect code == 0
  expect stdout.out.utf8_lossy().trim_end() == """
    name  region  town     age  hours  income
    Ada   north   Ashby    34   38     41000
    Ben   north   Ashby    36   38*    41000*  from Ada (same town)
    Cleo  north   Ashby    33   40     45500*  from Gus (same region)
    Dev   north   Elmton   17   12     6000
    Esi   north   Elmton   15   0*     0*      from Finn (same town)
    Finn  north   Elmton   9    0      0
    Gus   north   Elmton   41   40     45500
    Hana  south   Oakley   58   20     27000
    Ivo   south*  Oakley*  60   20*    27000*  from Hana (anywhere)
    Jo    south   Oakley   12   30     ?       the distance or the check rejects every donor in its groups
    Kit   south   Oakley   55   25     6000*   from Dev (anywhere)
    """
}
