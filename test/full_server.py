#!/usr/bin/env python3
"""Fills the built server, which is given few file descriptors so that it has few places.

A newcomer is told that it's full, those inside play on, and a place that's given up is free again.
"""
import resource

from harness import running_server, take_place, wait_for_place

DESCRIPTORS = 128


def check_full_server():
    players = []
    while player := take_place():
        player.ask(f"join p{len(players)} s{len(players) // 3}", "walks in")
        players.append(player)
        assert len(players) < DESCRIPTORS

    # Nobody was put out to make room.
    for player in players:
        player.ask("look", "In the studio")
    players[0].ask("start", "YOUR TURN")

    players.pop().close()
    wait_for_place().ask("join late upstairs", "walks in")


def limit_descriptors():
    resource.setrlimit(resource.RLIMIT_NOFILE, (DESCRIPTORS, DESCRIPTORS))


with running_server(preexec_fn=limit_descriptors):
    check_full_server()
