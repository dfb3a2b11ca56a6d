<style>
svg { font-family: Helvetica, Arial, sans-serif; font-size: 13px; fill: #2b2622 }
.page { fill: #fff }
.middle { text-anchor: middle }
.end { text-anchor: end }
.heading { font-size: 26px; font-weight: bold }
.section { font-size: 21px; font-weight: bold }
.total { font-weight: bold }
.rule { stroke: #b9b2ab }
.axis { font-size: 14px; font-weight: bold }
.tick, .caption, .note { fill: #5f5852 }
.caption, .advice { font-size: 12px }
.name { font-size: 19px; font-weight: bold }
.star { fill: #12805c; color: #052b1e }
.workhorse { fill: #b86e00; color: #452900 }
.puzzle { fill: #2f6bbf; color: #0f2646 }
.dog { fill: #b5384d; color: #44111a }
.size .bubble { fill: #a39b93; color: #7d756d }
.quarter { fill-opacity: 0.07 }
.grid { stroke: #fff }
.zero { stroke: #b9b2ab }
.divide { stroke: #5f5852; stroke-width: 1.5 }
.curve polyline, .dashed { fill: none; stroke: #8a7fa8; stroke-dasharray: 5 4 }
.joint { stroke: #8a7fa8 }
.level { fill: #665a8a; font-size: 12px }
.lead { font-weight: bold }
.shaft { stroke: #2b2622; stroke-width: 2 }
.leader { stroke: #2b2622 }
.arc { fill: none; stroke: #2b2622; stroke-width: 2 }
.label text, .caption { stroke: #f8f7f6; stroke-width: 3; stroke-linejoin: round; paint-order: stroke }
/* Enough bubbles in one place add up to solid fill, so an outline is much darker than its fill. */
.bubble { fill-opacity: 0.45; stroke: currentColor }
.mark { stroke: #2b2622; stroke-width: 1.5 }
</style>
