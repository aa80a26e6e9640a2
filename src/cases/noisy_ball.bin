e_ÇpXlbP]qE{oqGlWMXhdãuzogeä_SkcePXb^izik^OidZXombpMcx_h`iUNqkrVhaDOk}\}Tm_SqZkqZZbbmZfabrl_osl[zzWqoloa`ìèOÖoerxfkyVNk{^k]dbÑK[PiÉE9mbced_^e\^nnsuiÄlgDukbL_UbhbbbÉUmW_uUcSzioctQlCw[]xcm\^sZ\m_Ma}YMq][ÑfSm^çj_]bYoÇGdldssf[sZZag\`guYWP`gm^QQsnpre]Te`S[Plfxe`oiDcOPTu~^lpiÅb\PWcFtJO[]^_~]nU{agRWdOjg6grVi}cb|iyVbllrq___opYk_[er_WÄàW^ce`aiNYz_t_\Rjh9[zrmWiWcouKtWercqeoèvbYjUP[f^gUtgbVb^`One}sPYkifbmvQdSOVry{h`ck]cW]eekwomYrÑ_DHupeay]n`pwou`lnÅhj\jL`x[`oYiU^vQHLn]yKiCÜo_\cEEQ\RyCmS`YgkRwVMaqi_zSW}v]e\hcTQbY\^b}i[jQVgWU{}rSJWQW]iÖU`LzriXbhBdlUv\lqnRim\SenyyjIc^yoQOfTIKxjSa[Wtwt^wNHY\pSehi\^VbXkhbffpuHwiqt^Wr\KqrbS_g[ziwqna_Z_Omte;XF_zP\ccjsk_MeZfgXdcK_nFcwT_N{hgdeqfMlåvgg]\[accP\hnoZndu\ybfeeVm^vbSHSpdspmRfUy\i]j{i{=WRgS~fjâX`l[kOjRkTuZkTlE3Xsp{gSdl[jnX}V^bbVyd\Ukg[iÅdOl|bYl`rjg^pg\j\xfco[^p{nGcsXg`uqpBbfQZuVgq`|U_lL]ijq_mwiRiá[ZmaXgxhvdXtdvrjg`?a__p_WoTqiq{ymdÉgg`\wyuOoNMzhÇ}NK~V`lvoQeez\wvd`x~SIcm_MYnTthbEFdko{ebkz`zu4mewekafOSVutipT]mUJE{ceizPV^ÑOPd[vgc{HNuN]^ÄijtVtj@TRnkyoKIUdHPfRdfJnsahfkJcV[N^Q{YTov^kc`fogd^wwVfqbehS]Xagh_PWndca}bk]oUkm_`mÖzc{Sgw`ls`rAciYUafde5^ljqsÉbûndRdvlXoTO}[{XhSrze_TOx\UpaiSjJfcnTeütINv^bidoTnzTWYM_PhnuUWyggE^;cilcsvbo{ÉNpyrTidgdQbipvfi[dePtWzdkfhFbRncVlvcMnvláYTkTidpmeYYnhcc[s\r|fajSNyicxjOc]sZcqZ`tjlaRfwPcmheozZ]rWZÜvSfpxqW[seYljV[hpgZFXQcTiOhxaUhÅ^RwdOZuPXw]PcuJuhknbGcnÑ\SqR_YZ^bLXmcU[pjAsq^lkà_7ff;anh`[^ntdYbSbrapIájXbRdWypk]WXxPg^dlppgYV\jqhqeWWxjg`kh\d\ZfTo_rUWÄzh{lki|sRfK_aoq_eve\azfgdlcvyiMvheDnj7mã|ja[}o[Qn_ÇsgmjVlu\^kawqticyllyYM`jta^[c^xãcf`iZc[c[pTzgRPYMdÑbngaÄkQeRagxhZgjZbvälYrZZbKõieoS<locYi[vcoJXYjVZQ_KSln}vymYWpsVsfkVEP_p`wR}i\]rURdna`udd~}VUSmm`bYhsO[ph`b<R_`X`cRdddioÇAÉfo`i^cÉkUvaTPpdnMPam]wbUlnkhOk_MdcZmZUxituiyGaÅQI]\Z`[hbna^hT`k]q`chfdHdàI[\jV_^Ndwfca\MdnHHg}yiTÄdXTwcrTkYsLsW_RzcdY^cb`htngeWpQ[xG_eirhíYZWjxkbnoyKguhRo]hÜ^^mYkVkEÇtgÄidXg\Y;iknRdJp]WWXoVRuL_d_p]ga~kxlYbh_Le]i_kTSanZZU>n\KjfÇnsjhoh[Ovn}X>o@_TXGXMdXgIÜ|jmyUeÄ@mj_nj]l`skZÇ_j`vYYlMbo}NMZlq\wZk`yv\L^\YY^lwt|Enâtqrc`]]aZ|ns~isZjoRpe]zgdr\Oru\ieiugpr`k_cxYpc]g\Mup^RVV[ÉFSV\EgQPjVkX~SiSzH`g_b]\iÇll[WfZ~d}awNÄRhbcqWlMNqyVm`}kÄ_Ç\pNuhsW_Q~dAqhéam_5t]pfBcstt]RkUybqjrllhYLKwZkG_áÑoipÜRf]8gu\Tz\a^ahslÜTibâLdtYfglhSr@VXbhõ}dj{nbGDmvdçjRmTx__d|Ny~set]YwNk]_e]yYTPfgdgTjrNad`X[T~QUMhUnfkpe^ftW`jyoJ^Qhcpi_wPKsloWooeeblOzVUxdLh\kRd^~Uusk`mXuJ{^\icÖckOec\O\jpÄEÄsdyiLoOpQJt][Äe}acEx^tZGiuARx}_hnkSugg[mo\JNmg^CM~UUtx\gkl]em|kIUVp|lR_crgp]ÇQbuqRZ_qrL`gtnx]ZgiâebTh]nbWVZc9XbOn_nh^xqQ`OZb\`lumsZ^s[kfmvf\XÄrPN?dZ=gdÅeNeeSOZctXi~USZlUtZZjq]bq\qtnfhSaW\gÇh^vUrXiÇbYamBÉSkmX`u]nccfi`tefAKpnhvHaoqtpbyY^~_yXdsKbBXbdsU}^Tinq