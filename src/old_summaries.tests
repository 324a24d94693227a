// Summaries that an earlier build wrote still open, and this build writes the same bytes.
import codec
import sha256
import server/scenarios { read_file_bytes, run_command, write_file }
import ./commands { add_read_lines, expect_printed, quietly, with_regions, write_rows }

// The first version wrote these for 1.csv with `--whole town`, and for 3.csv.
const saved_towns = """
  dGFsbGllcyBzdW1tYXJ5IDEKhvQRLC+3V1CpL7cY/GBiYsHY80JTUMHY80RQb8OhYsHY80JTUMHY80NJdHWCTS84jWlgYGBk
  YcHY80NBbmHB5ueBH4fBSFYYI2HB2PNDUnVpwebngR+HwUhWEmJgwebngR+HwUhWGDVgYGRhwdjzQ0FuYcHm54Efh8FIVgFh
  wdjzQ1J1acHm54Efh8FIVgFgAmJiAsHY80NBbmFiAsHY80NSdWlYIDZaXzsNTtGeNJv91hMfF9XDbLJqMNF4TBTShe1HTeOV
  YUVub3J0aLQzQSGHrJDOkspeVrXN3IBAQdunHNfcg1BK7itjzZ94
  """

const saved_rows = """
  dGFsbGllcyBzdW1tYXJ5IDEKhvQRLC+3V1CpL7cY/GJYIN8PauH6olwUWypZjTR+5EuGY+PHKltDO5NZOeleU/bPgt8wj1RF
  My5jc3ZFY29hc3RhYsHY80JSSsHY80VNYWfDqYJNLziNaWRjwdjzQlJKwdjzRU1hZ8OpwdjzQ0FuYcHm54Efh8FIVhg8Y8HY
  80JSSsHY80VNYWfDqcHY80NSdWnB5ueBH4fBSFYUYGBkYcHY80NBbmHB5ueBH4fBSFYYPGHB2PNDUnVpwebngR+HwUhWFGJg
  webngR+HwUhWGFBgYGBgA2JiAsHY80NBbmFiAsHY80NSdWlYIDZaXzsNTtGeNJv91hMfF9XDbLJqMNF4TBTShe1HTeOVYUVj
  b2FzdF/Mp8MRCdDTfShFogH/Ey7PmxiPoffkFH6vaeOvSAlV
  """

// If this fails after a change to the compiler, see the heading in parcels.stet.
test "summaries that an earlier build wrote give the same results" with scenarios {
  with_regions(() => {
    for (file, saved) in [("a.sum", saved_towns), ("c.sum", saved_rows)] {
      write_file(file, codec.from_base64(saved.replace("\n", "")) else panic("it's base64"))
    }

    expect_printed(
      "finish e.tally a.sum c.sum",
      """
        state  town  winner
        RJ     Magé  Ana

        candidate  share  towns_won
        Ana        71.43          2
        Rui        28.57          1

        """,
    )
  })
}

// The hashes are those of an earlier build's files.
test "summaries have the same bytes as before, with listed spellings in every column"
    with scenarios {
  with_regions(() => {
    add_read_lines(
      `read state "São Paulo" as "SP" read town "Poa" as "Poá" read candidate "Anna" as "Ana"`
    )
    write_rows("1.csv", "São Paulo,Poa,Anna,1\n")
    quietly("summarize e.tally 1.csv 2.csv --name north --out a.sum")
    quietly("summarize e.tally 3.csv --name coast --out c.sum")
    quietly("merge e.tally a.sum c.sum --out merged.sum")
    expect run_command("merge e.tally a.sum c.sum --whole state --out whole.sum").exit_code == 0
    for (file, hash) in [
      ("merged.sum", "2203ae4499e325c2c2206dcbb29ceb2b4f55507fd14da818892841d07b9e653d"),
      ("whole.sum", "3e993a864b29bada11217710763f5a59d2ccc7661010c004675f2d1da03866cc"),
    ] {
      expect codec.hex(sha256.sha256(read_file_bytes(file) else panic("it was written"))) == hash
    }
  })
}
