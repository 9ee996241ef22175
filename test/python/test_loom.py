"""Calls loom.stet, once test/python.sh has built it."""
import unittest

import stet_loom as loom
from stet_loom import BadStream, BadWarp, Center, Fit, Stripe, Swap, SwappedTwice, Winding

A, B, C, D, X = b"abcdx"


class Refusals(unittest.TestCase):
    def refusal(self, kind, call, *arguments):
        with self.assertRaises(kind) as caught:
            call(*arguments)
        return caught.exception

    def test_a_bad_stream(self):
        self.refusal(BadStream.bad_count, loom.mirrored, [A, B], 0, 4)

    def test_a_machine_that_is_too_large(self):
        self.assertEqual(list(loom.mirrored([A, B], 2, 4)), [A, B, B, A])

        # Every library that Stet builds for Python has a TooLarge of its own.
        refusal = self.refusal(loom.TooLarge_, loom.mirrored, [A, B], 4_294_967_295, 4)
        self.assertEqual(refusal.max_bytes, 64 << 20)

    def test_a_color_swapped_twice(self):
        refusal = self.refusal(SwappedTwice, loom.colorway, [A, B], [Swap(A, C), Swap(A, D)])
        self.assertEqual(refusal.color, A)

    def test_a_bad_warp(self):
        refusal = self.refusal(BadWarp.too_few_ends, loom.whole_ends, [A, B], 1)
        self.assertEqual(refusal.needed, 2)
        self.assertEqual(str(refusal), "this warp needs at least 2 ends")


class Values(unittest.TestCase):
    def test_swaps_a_fit_and_an_edge_give_a_winding_order(self):
        edge = [Stripe(X, 1)]
        winding = loom.winding_order([A, A, B], [Swap(B, C)], 9, Fit.whole, edge)
        self.assertEqual(winding, Winding(edge, [Stripe(A, 2), Stripe(C, 1)], 2, edge))

    def test_a_fit_has_its_center(self):
        for center, side, middle in [(Center.first, B, A), (Center.second, A, B)]:
            winding = loom.winding_order([A, B], [], 3, Fit.balanced(center), [])
            block = [Stripe(side, 1), Stripe(middle, 1)]
            self.assertEqual(winding, Winding([], block, 1, [Stripe(side, 1)]))


unittest.main()
