// A colleague's track record in two lines, for their card and their profile.
import ../../src/foresight { TrackRecord }
import ./tally { Tally }

pub view RecordSummary(record: TrackRecord) {
  <p class="summary">
    <b>"{record.kinds_caught.size.with_noun("kind", "kinds")} caught"</b>
    <small>
      <Tally
        catches={record.catches}
        ticks={record.ticks}
        headed_off={record.headed_off}
        paper_count={record.paper_count}
      />
    </small>
  </p>
}
