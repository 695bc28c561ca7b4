#!/usr/bin/env python3
"""Skips and observes steps of the largest and hardest runbooks, on the built server.

After either, each reply may search for three ways back: the present one, and both of the next step's.
"""
from support.hardest import back_to_front, conditions, heaviest, hopeless
from support.server import Incident, add_member, log_in, publish, running, save


def main():
    with running():
        author, reviewer = add_member("ann", "author"), log_in("root")
        for name, document, count in [("heaviest", heaviest(), 398), ("back-to-front", back_to_front(), 398),
                                      ("hopeless", hopeless(), None)]:
            publish(reviewer, save(author, "runbooks", name, document))
            incident = Incident(author, name)
            incident.report(*["done"] * 100, "skip", note="n" * 2000)
            way = incident.report(*["done"] * 98)["next"]["step"]["once_done"]
            assert (way and len(way["undo_steps"])) == count
            assert not way or not {201, 202} & set(way["undo_steps"])
            incident.close()

        incident = Incident(author, "heaviest")
        shown = incident.report(*["skip"] * 200, note="n" * 2000)
        assert shown["status"] == "finished" and shown["way_back"]["undo_steps"] == []
        incident.close()

        # The last step is seen to have changed nothing, so its undo steps are left out.
        incident = Incident(author, "heaviest")
        incident.report(*["done"] * 199, "failed")
        incident.report("observed", holds=conditions(199, 1))
        shown = incident.report("retry")
        assert len(shown["way_back"]["undo_steps"]) == 398
        assert len(shown["next"]["step"]["if_it_fails"]["undo_steps"]) == 400
        incident.close()


if __name__ == "__main__":
    main()
