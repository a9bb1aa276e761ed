// A fixture: a small group whose figures are worked out by hand. The tests that use it are with the
// screens that show those figures.
//
// | Paper | Referees raised               | Bo ticked                   | Cy ticked          | Di ticked           |
// | Tin   | stability, samples, novelty   | stability, samples, figures | stability, samples | mechanism           |
// | Lead  | stability, mechanism, novelty | stability                   | stability, samples | mechanism, samples  |
// | Dye   | samples, figures              | losses                      |                    |                     |
// | Zinc  | stability                     |                             |                    |                     |
//
// Bo's tick of figures on Tin is no catch, though it was raised on Dye. Di ticked novelty on two
// papers that have no report, which mustn't count either.
import server/scenarios { TestClient }
import ./invitations { invited }
import ./papers { add_paper, submit_paper }
import ./reports { enter_report }
import ./reviews { write_review }

pub data Group { ann: TestClient, bo: TestClient, cy: TestClient, di: TestClient, tin_id: Text }

// Ann wrote all of the papers.
pub fn worked_example() -> Group {
  (ann, bo, cy, di) = (invited("Ann"), invited("Bo"), invited("Cy"), invited("Di"))
  [tin, lead, dye, zinc, waiting, draft] = ["Tin", "Lead", "Dye", "Zinc", "Waiting", "Draft"].map(
    title => add_paper(ann, title)
  ) else never

  write_review(bo, tin, [:stability, :samples, :figures])
  write_review(cy, tin, [:stability, :samples])
  write_review(di, tin, [:mechanism])
  write_review(bo, lead, [:stability])
  write_review(cy, lead, [:stability, :samples])
  write_review(di, lead, [:mechanism, :samples])
  write_review(bo, dye, [:losses])
  for id in [waiting, draft] { write_review(di, id, [:novelty]) }

  for id in [tin, lead, dye, zinc, waiting] { submit_paper(ann, id) }
  enter_report(ann, tin, [:stability, :samples, :novelty])
  enter_report(ann, lead, [:stability, :mechanism, :novelty])
  enter_report(ann, dye, [:samples, :figures])
  enter_report(ann, zinc, [:stability])
  Group { ann, bo, cy, di, tin_id: tin }
}
