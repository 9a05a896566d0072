The Lighthouse Keeper

Mr. Baker looked after the lighthouse on a small island. Every night he
climbed the stairs and lit the lamp. Ships saw the light and kept away from
the rocks. One night a storm came. Waves ran across the rocks, and the lamp
went out. In spite of the storm, Baker did not give up. He climbed the stairs
with an old lamp, and the ships were safe.
