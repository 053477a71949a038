# Forces each order of an episode's first report and a change that it rules out, which is a move or a
# removal. `change` sends that to the other server, and is given the status that it has to get.
import json

from harness import held_up, mix


def report_overtakes(change, mixer, episode):
    """Files the first report after the change has found none, and before it's saved."""
    history, refusals = f"{episode}/reports", []
    with held_up("share", lambda: refusals.append(change(409)), table="episode"):
        filed = mixer.post(history, mix(80))

    assert refusals[0]["code"] == "has_reports"
    assert json.loads(mixer.get(history))["items"] == [filed]


def overtakes_report(change, status, mixer, episode):
    """Makes the change after the first report has passed its checks, and before it's saved."""
    with held_up("share", lambda: mixer.post(f"{episode}/reports", mix(80), 404)):
        change(status)
