// The way to a paper's manuscript, from its page and from the review form.
import icons { Icon }
import ../../src/papers { ShownPaper }

pub view ManuscriptLink(paper: ShownPaper) {
  link = paper.details.link else return

  // Some addresses aren't safe to link to, as when a user's name could pass for the host.
  if safe_href(link) is some(address) {
    <a class="button" href={address} target="_blank" rel="noreferrer">
      <Icon name={icons.external_link}/>"Open the manuscript"
    </a>
  } else {
    <p class="prose muted">"The manuscript is at " <span>{link}</span></p>
  }
}
