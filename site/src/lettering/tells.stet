// Where to look to tell two lookalike letters apart.
import ../rules/lookalikes { Lookalike }
import ../rules/pieces { Letter }
import ./glyphs { dot_under }

pub type Spot = (Int, Int)

pub fn tell_on(letter: Letter, pair: Lookalike) -> Spot {
  (on_one, on_other) = spots(pair)
  if letter == pair.one { on_one } else { on_other }
}

table spots(pair: Lookalike) -> (Spot, Spot) {
  :gh_dh => ((34, 6), (40, 6))
  :m_bh  => ((34, 6), (38, 6))
  :y_th  => ((34, 6), (38, 6))
  :v_b   => ((36, 52), (36, 52))
  :p_sh  => ((38, 30), (38, 30))
  :p_ph  => ((80, 56), (92, 56))
  :v_k   => ((80, 56), (86, 56))
  :k_ph  => ((30, 34), (30, 28))
  :p_y   => ((16, 32), (24, 32))
  :t_n   => ((20, 70), (18, 54))
  :m_n   => ((28, 28), (24, 28))
  :g_m   => ((48, 56), (50, 56))
  :r_s   => ((66, 56), (66, 56))
  :s_kh  => ((64, 54), (84, 44))
  :ch_j  => ((24, 40), (22, 52))
  :t_th  => ((72, 62), (72, 62))
  :t_dh  => ((60, 76), (58, 76))
  :dh_d  => ((56, 84), (58, 86))
  :d_i   => ((26, 88), (28, 88))
  :i_jh  => ((80, 56), (82, 56))
  :d_h   => ((28, 80), (26, 80))
  :d_r or :dh_rh or :j_z or :ph_f or :k_q or :kh_kh or :g_g => (dot_under(pair.other), dot_under(pair.other))
}
