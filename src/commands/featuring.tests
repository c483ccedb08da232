// What --feature does to a search.
import server/scenarios { read_file_bytes, run_command }
import ./helpers { TestTitle, ids_found, output_of, with_and_without_index, with_sample }

const titles_to_feature: List<TestTitle> = [
  TestTitle { id: "a1", author: "Ada", series: "Moss", minutes: 100, score: 10 },
  TestTitle { id: "a2", author: "Ada", series: "Moss", minutes: 110, score: 60 },
  TestTitle { id: "a3", author: "Ada", series: "Tea", minutes: 120, score: 70 },
  TestTitle { id: "b1", author: "Ben", minutes: 100, score: 80 },
  TestTitle { id: "b2", author: "Ben", minutes: 130 },
  TestTitle { id: "c1", author: "Cy", minutes: 400, score: 5 },
  TestTitle { id: "z1", author: "Zoe", series: "Pier", minutes: 100, score: 90 },
  TestTitle { id: "z2", author: "Zoe", series: "Pier", minutes: 180, score: 1 },
  TestTitle { id: "h1", genre: "history", author: "Noor", minutes: 100, score: 1_000_000_000 },
  TestTitle { id: "r1", genre: "romance", author: "Lee", minutes: 100 },
]

test "a featured title has the first place of the first page, whatever its score" with scenarios {
  with_and_without_index(titles_to_feature, () => {
    expect ids_found("--genre mystery --feature c1 -n 2") == "c1 a1"
    expect ids_found("--genre mystery --feature c1 --skip 2") == "b1 z1 a3 b2 z2 a2"
    expect ids_found("--genre mystery --feature z2 -n 4") == "z2 a1 b1 c1"
    expect ids_found("--best --feature r1 -n 5") == "r1 h1 z1 b1 a3"
    expect ids_found("--vary series --feature a3 -n 4") == "a3 h1 a1 z1"
    expect ids_found("--feature c1 -n 0") == ""
  })
}

test "a featured title uses its branches' turns, and they go first in every round" with scenarios {
  with_and_without_index(titles_to_feature, () => {
    expect ids_found("--genre mystery --feature z2") == "z2 a1 b1 c1 z1 a3 b2 a2"
    expect ids_found("--genre mystery --feature a2") == "a2 b1 c1 z1 a3 b2 z2 a1"
    expect ids_found("--genre mystery --feature a1 --best") == "a1 z1 b1 c1 a3 z2 b2 a2"
  })
}

test "featuring a title that's missing or isn't a match changes nothing" with scenarios {
  filters = [
    "--genre history", "--author Ada", "--series Pier", "--narrator x", "--language x",
    "--max-minutes 399", "--min-minutes 401",
  ]
  with_and_without_index(titles_to_feature, () => {
    expect ids_found("--genre mystery --max-minutes 180 --feature c1 -n 4") == "a1 b1 z1 a3"
    expect ids_found("--feature nosuch -n 3") == "h1 a1 r1"
    expect output_of("db search --feature ''") == output_of("db search")
    for filter in filters {
      expect output_of("db search {filter} --feature c1") == output_of("db search {filter}")
    }

    for status in ["hidden", "withdrawn"] {
      expect output_of("db mark {status} z2") == ""
      expect output_of("db search --feature z2") == output_of("db search")
      expect output_of("db search --best --feature z2") == output_of("db search --best")
    }
  })
}

test "the last --feature counts, and it needs a value" with scenarios {
  with_sample(() => {
    expect ids_found("--feature m11 --feature s02 -n 3") == "s02 h01 m01"
    expect ids_found("--feature m11 --feature nosuch -n 3") == "h01 m01 s01"
    for options in ["--feature", "--feature --ids"] {
      expect run_command("db search {options}").exit_code == 2
    }
  })
}

test "a featured title is printed and counted like any other, and changes no file" with scenarios {
  with_sample(() => {
    files_before = (read_file_bytes("db/manifest"), read_file_bytes("db/nodes.0"))
    expect output_of("db search --genre mystery --feature m09 -n 4") == """
      m09  The Long Stakeout    Ben Okoro   610 min
      m01  The Locked Orangery  Ada Quill   150 min
      m11  La clé du phare      Célia Roux  130 min
      m10  Last Ferry Out       Ben Okoro   120 min

      genre mystery: 4
        author Ben Okoro: 2
          series Harbor Nights: 1
          series (none): 1
        author Ada Quill: 1
          series Inspector Moss: 1
        author Célia Roux: 1
          series (none): 1

      4 titles from 6 probes
      landed on 5 entries in 1 node of the index genre,author,series,narrator,language

      """
    expect (read_file_bytes("db/manifest"), read_file_bytes("db/nodes.0")) == files_before
  })
}
