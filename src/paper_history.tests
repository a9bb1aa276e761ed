import test_tabs { css }
import server/scenarios { TestClient }
import ./account { leader }
import ./main { play }
import ./papers { add_paper, set_authors, submit_paper }
import ./people { invited }
import ./reports { enter_report }
import ./reviews { write_review }

with scenarios

fn lines_on_page(reader: TestClient, id: Str) -> List<Text> {
  reader.open_tab("/papers/{id}").texts(css(".history p"))
}

test "a colleague can tell who rewrote the report that he had a catch on" with test_tabs {
  play(() => {
    (ann, cy, lena) = (invited("Ann"), invited("Cy"), leader())
    id = add_paper(ann, "Tin")
    write_review(cy, id, [:samples])
    submit_paper(ann, id)
    enter_report(ann, id, [:samples])
    set_authors(lena, id, [ann, lena])
    enter_report(lena, id, [:figures])
    expect lines_on_page(cy, id) == [
      "Ann submitted the paper.",
      "Ann entered the report, adding “Too few samples”.",
      "Group leader changed the report, adding “Unclear figures” and dropping “Too few samples”.",
    ]
  })
}
