"""A flood of keyed reports, which test/many_keys.py and slow/little_memory.py run at two sizes."""
import uuid

from server import call, in_parallel, report, running


def flood_with_keys(count, memory):
    """Sends reports with new keys to a new server, and returns whether it had room for each.

    Every hundredth is for a caller who is over the limit, and just those have to be told no.
    """
    with running(STET_MEMORY=memory, RETRY_KEYS=400_000):
        assert report("scraper", 2000)["allowed"] is False
        callers = ["scraper" if number % 100 == 0 else str(number) for number in range(count)]
        answers = in_parallel(lambda it: report(it, statuses=[200, 429], key=uuid.uuid4()), callers)
        assert [answer["allowed"] for answer in answers] == [it != "scraper" for it in callers]
        had_room = ["error" not in answer for answer in answers]
        assert call("GET", "/callers/scraper")["counted"] == 2000 + had_room[::100].count(True)
        return had_room
